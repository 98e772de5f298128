# Notes

## Rules that must always hold
The top of src/rules.stet says where each of these is kept, by its number.

1. An offer covers every action that I asked for, or names those that no role allows.
2. No role in the basic offer can be removed without losing coverage.
3. Splitting a request into several small ones never lowers the approval needed for their combined
   risk. A piece counts while it waits, while it's held, and for 24 hours after it ends.
4. Nobody approves their own request, or one that's riskier than their rank allows.
5. Nobody gets more than was approved, or keeps it for longer, and an unused role drops away early.
6. What the service has confirmed survives a crash, and no elevation is erased from the record.
7. Other employees can't see, list or change my request, or learn the name of an action in it, unless
   they're approvers, or own a team that owns an action which its roles allow. The exceptions are
   suggestions, the combined risk and `after_revocation` that an owner sees, and that an owner's
   revocation takes its roles from my other elevations too.
8. Once a role is revoked, that employee is without it until it's granted again, and for 24 hours is
   granted nothing without another person's approval.
9. There's always at least one administrator who isn't disabled.
10. Nobody who's disabled or a gateway holds a role or waits for one, unless they were made a gateway
    by a build that had no `made_gateway`.
11. Nobody outside a team holds one of its actions, unless one of its owners consented to that very
    request. A consent never stands in for the approval that rules 3 and 8 call for.
12. Each elevation in a request's `counted_with` is that same employee's, and counts toward the
    combined risk beside it.
13. Nothing that one employee does can stop access from being taken away, except for a moment.
14. Suggestions go by when elevations ended, whether or not the server was up.

Administrators are trusted. One could get round rules 3 and 4 by rating an action as 1 for a while,
or by approving through an account that they made, and round rule 11 by joining the team.

## Other rules
**Offers and approval**
- Risk is the sum of the ratings of the distinct actions that the roles allow. The service doesn't
  know anyone's permanent rights, so all that a temporary role allows counts as added.
- There's no org chart, so any manager may approve anyone else.
- In choosing roles, each consent that the employee would need counts as 20 more risk. The figures
  that are shown, and the report on missing roles, ignore teams.
- Of offers that are equally risky by that count, the one with the fewest roles is made. An offer
  ignores what the employee already holds, so asking again renews a role.
- A request is searched afresh, so it can differ from an earlier offer if the catalog has changed.
  It gets 422 if no role allows any of it, and 409 if one of its roles changes as it's being made.
- A pending request is weighed again when it's approved, and its time starts then. If it lacks no
  consent, it needs at least a manager, even if its risk has fallen. It lapses after 24 hours.
- A request that was denied, withdrawn or lapsed no longer counts. One that was given back does.
- A grant runs its course, even if its action is rated higher or its approver is disabled.
- Any approver may deny or revoke, whatever the risk.

**What else is counted**
- A pending request's `counted_with` has up to five of the employee's other elevations that count at
  that moment, even if they repeat each other's roles, and `counted_more` says how many more there are.
- The one with the riskiest single role, held or not, comes first, by the figures that it shows and
  not today's ratings. Of equals, the one that was asked for last comes first, even if the clock was
  set back in between.
- Both fields cover just the elevations that the reader could open, so what an owner is shown may not
  explain the whole combined risk.

**Teams**
- There may be 200 teams, named as roles are. None is removed, but one may have no actions.
- A team has 1 to 20 owners and up to 2,000 members, who are any existing accounts. Repeats count once,
  and owners don't count toward the 2,000 unless they're also listed in `members`. Its actions are
  rated, and no other team's. All three lists have to be sent.
- Changing a team grants nothing. Each held role that then needs a consent which its elevation doesn't
  have drops at once, as `team_changed`, and an elevation with no role left ends that way. That isn't
  a revocation. Pending requests stay, and follow the new teams.

**Consents**
- A request needs the consent of each team that owns any action that its roles allow, asked for or
  not, unless the employee is a member or an owner. No rank is exempt, and a renewal needs it afresh.
- While a consent is lacking, the request is pending. `needs.approver` is then what its combined risk
  and any revocation call for, even `automatic`. An approval that would otherwise succeed gets 409.
- One call gives the consent of every lacking team that the caller owns, to a pending request only.
- An approver who owns the team may give both the consent and the approval, by two calls.
- The last consent weighs the request again. If that's automatic, it's granted from that moment.
- A consent is the team's. It stands if its giver stops being an owner, and covers any of the
  request's actions that the team comes to own later. It doesn't follow an action to another team.

**Owners**
- An owner may see, deny and revoke each elevation whose roles, held or not, allow an action that their
  team owns today. They see what an approver sees, apart from `counted_with`, `counted_more` and
  `needed_later`, which is left out unless the elevation is their own. Owning gives no right to approve.
- A gateway can do nothing as an owner.
- `GET /review?team=` for a team that doesn't exist gets 404 for an approver, and 403 for anyone else.
- Once an owner has lost a say over some action, a repeat of one of their earlier writes gets 409
  `already_done`, and not its first response, which may show what they can no longer see.

**Revocations**
- A revocation is an approver's or an owner's ending someone else's active elevation. Each role that it
  still holds is also dropped from that employee's other active elevations, as `revoked` by the same
  person. One with no role left ends that way. Their other roles, and their pending requests, stay.
- For 24 hours from their latest revocation, what would have been automatic needs a manager, and has
  a manager's times. An approval doesn't shorten that, and no other kind of ending starts it.
- During those hours every `needs` of theirs has `"after_revocation": true`, which is otherwise left
  out. `combined_risk` stays the true figure.
- A revocation that an earlier build saved starts the 24 hours too, but a role that it left in another
  elevation isn't taken until that's revoked.

**Checks**
- Gateways enforce the roles, by asking about each action that they would otherwise refuse. The
  service calls no other system.
- A gateway isn't told when a role is taken away, so one that has to honor that at once asks every
  time. README.md says how long another may remember an answer.
- Of several roles that allow an action, only the least risky counts as used.
- A gateway should ask only about what permanent rights refuse, since each refusal is learned from.
- If a role is held through several elevations, a use counts for the three that end last, and
  `until` is the latest of theirs.
- A check ignores an idempotency key, and gets 404 for an unknown employee.

**The catalog**
- An action's name is compared exactly, and has 1 to 200 printable ASCII characters, without spaces
  or `*`. A role's name has 1 to 100 letters, digits and `-_.:`.
- A role has only rated actions. An action can be rated again but not removed.
- Changing or removing a role takes it from those who hold it, and ends pending requests for it.

**Suggestions**
- For each refused action, one elevation counts for each person who was refused it, which is the one
  that ended last. An elevation in which nothing was tried is left out. So is one that was asked for
  during an earlier one or within 24 hours of its end, unless it shows all of that one's needs.
- They come from the 50 people who asked for those elevations last, whenever those ended.
- An action is suggested if at least three of them went on to need it, and more than half of those
  who hadn't been refused it at the start. A need is a use of one of the elevation's roles, a
  gateway's refusal or a further request, while it's active. Each elevation records its first 500,
  within README.md's limit on open elevations. A refusal or a request is recorded on the employee's
  ten active elevations that end last.
- If elevations with over 200 refused actions between them end at once, the later ones are learned
  from afterwards, at 100 actions a second. Each person's are learned from in the order that they
  ended, so their next ones wait for those. Of two that end together, the one asked for later is last.
- A suggestion names nobody, but says how many people it came from. The asker may be one of them, and
  someone who watches the counts can tell that a job has finished, and may guess whose in a small team.
- At most 100 are made, and none that the basic offer allows anyway or that no role allows.

**Missing roles**
- The report covers the last 1,000 finished elevations again from today's catalog. Excess is the
  risk of what they'd be allowed but didn't need. A suggestion that wasn't used isn't a need.
  While an elevation's roles are unchanged, it's given no more excess than those have.
- It tries the 200 most promising roles that would serve one job, or all the jobs that took a role,
  and the best 20 that it finds for some of those jobs to share. It lists the best 20 of them all,
  which may overlap. Each figure is a cautious one for adding that role alone, so they don't add up.

**Accounts and limits**
- Only an administrator adds an account, and nobody removes one.
- Disabling someone ends their pending and active elevations as `disabled`, and making them a gateway
  ends them as `made_gateway`, even if they already were one. Other changes of rank end nothing.
- An administrator can disable, enable or change the rank of anyone but themselves, so one could shut
  out the rest. If two shut each other out at once, only one succeeds.
- An administrator can't set the password of someone who's an administrator at the time.
- A request has up to 100 refused and 100 extra actions, and a reason of up to 1,000 bytes. A person
  may make 100 in 24 hours.
- The record is kept for good, in memory, and someone who pads their requests adds up to 20 MB a day.
- With memory full, revoking, disabling, making someone a gateway, taking someone out of a team, and
  removing a role all work, whatever any one person has done. So does changing a role, unless it has
  thousands of actions. README.md gives the limits.
- The catalog holds 20,000 actions and 5,000 roles, whose sizes add up to at most 500,000.
