# Notes

## Open questions
SPEC.md is a short brief. These were decided here, and the owner may want them otherwise.
- **How far apart may the pieces of a split request be?** An employee's requests are added up while
  they wait, while they're held, and for 24 hours after they end. Pieces that are further apart
  count as separate jobs. Without some such limit, everyone would end up needing the top approver.
- **What is risk?** An administrator rates each action, and a set of roles is as risky as the sum of
  the distinct actions that it allows. The service doesn't know anyone's permanent rights, so all
  that a temporary role allows counts as added.
- **Who enforces a role, and sees whether it's used?** The company's systems do, by asking this
  service about each action that they would otherwise refuse. It calls no other system.
- **Whose manager approves?** There's no org chart, so any manager may approve anyone else.

## Rules that must always hold
1. An offer covers every action that I asked for, or names those that no role allows.
2. No role in the basic offer can be removed without losing coverage.
3. Splitting a request into several small ones never lowers the approval needed for their combined
   risk.
4. Nobody approves their own request, or one that's riskier than their rank allows.
5. Nobody gets more than was approved, or keeps it for longer, and an unused role drops away early.
6. What the service has confirmed survives a crash, and no elevation is erased from the record.
7. Other employees can't see or change my requests, unless they're approvers.
