# Notes

## Rules that must always hold
The top of src/rules.stet says where each of these is kept, by its number.

1. An offer covers every action that I asked for, or names those that no role allows.
2. No role in the basic offer can be removed without losing coverage.
3. Splitting a request into several small ones never lowers the approval needed for their combined
   risk. A piece counts while it waits, while it's held, and for 24 hours after it ends.
4. Nobody approves their own request, or one that's riskier than their rank allows.
5. Nobody gets more than was approved, or keeps it for longer, and an unused role drops away early.
6. What the service has confirmed survives a crash, and no elevation is erased from the record.
7. Other employees can't see, list or change my request, or learn the name of an action in it, unless
   they're approvers, or own a team that owns an action which its roles allow. The exceptions are
   a suggestion's action and counts, the combined risk and `after_revocation` that an owner sees, and
   that an owner's revocation takes its roles from my other elevations too.
8. Once a role is revoked, that employee is without it until it's granted again, and for 24 hours is
   granted nothing without another person's approval.
9. There's always at least one administrator who isn't disabled.
10. Nobody who's disabled or a gateway holds a role or waits for one, unless they were made a gateway
    by a build that had no `made_gateway`.
11. Nobody outside a team holds one of its actions, unless one of its owners consented to that very
    request. A consent never stands in for the approval that rules 3 and 8 call for.
12. Each elevation in a request's `counted_with` is that same employee's, and counts toward the
    combined risk beside it.
13. Nothing that one employee does can stop access from being taken away, except for a moment.
14. Suggestions go by when elevations ended, whether or not the server was up.

Administrators are trusted. One could get round rules 3 and 4 by rating an action as 1 for a while,
or by approving through an account that they made, and round rule 11 by joining the team.

## Other rules
These are the ones that neither SPEC.md nor README.md gives.

**Offers**
- The service doesn't know anyone's permanent rights, so all that a temporary role allows counts as
  added risk.
- In choosing roles, each consent that the employee would need counts as 20 more risk. The figures
  that are shown, and the report on missing roles, ignore teams.
- Of offers that are equally risky by that count, the one with the fewest roles is made. An offer
  ignores what the employee already holds, so asking again renews a role.

**Requests and approval**
- A request is searched afresh, so it can differ from an earlier offer if the catalog has changed.
  It gets 422 if no role allows any of it, and 409 if one of its roles changes as it's being made.
- A request has up to 100 refused and 100 extra actions, and a reason of up to 1,000 bytes. A person
  may make 100 in 24 hours.
- There's no org chart, so any manager may approve anyone else. Any approver may deny or revoke,
  whatever the risk.
- A pending request is weighed again at its approval and at its last consent, and its time starts when
  it's granted. It lapses after 24 hours.
- While it lacks a consent, `needs.approver` is what its combined risk and any revocation call for, even
  `automatic`. If it lacks none and still waits, it needs at least a manager, even if its risk has fallen.
- A grant runs its course, even if its action is rated higher or its approver is disabled.
- `counted_with` lists elevations even if they repeat each other's roles. Their order goes by the
  figures that they show and not today's ratings, and by the order of asking even if the clock was set back.

**Teams**
- A team is named as a role is. None is removed, but one may have no actions.
- A team has 1 to 20 owners and up to 2,000 members, who are any existing accounts. Repeats count once,
  and owners don't count toward the 2,000 unless they're also listed in `members`. Its actions are
  rated, and no other team's. All three lists have to be sent.
- A role that a change to a team takes away drops as `team_changed`, and an elevation with no role left
  ends that way. That isn't a revocation. Pending requests follow the new teams.

**Consents**
- A consent is needed for any action that a request's roles allow, asked for or not. An owner counts as
  in the team. No rank is exempt, and a renewal needs a consent afresh.
- An approval that would succeed but for a lacking consent gets 409. An approver who owns the team may
  give both the consent and the approval, by two calls.
- A consent is the team's. It stands if its giver stops being an owner, and covers any of the
  request's actions that the team comes to own later. It doesn't follow an action to another team.

**Owners**
- Who an elevation's owners are goes by all of its roles, held or not, and by today's teams. A gateway
  can do nothing as an owner.
- `GET /review?team=` for a team that doesn't exist gets 404 for an approver, and 403 for anyone else.
- Once an owner has lost a say over some action, a repeat of one of their earlier writes gets 409
  `already_done`, and not its first response, which may show what they can no longer see.

**Revocations**
- A revocation takes just the roles that its elevation still holds, and only from active elevations.
  Each drops as `revoked` by the same person, and an elevation with no role left ends that way.
- The 24 hours run from the employee's latest revocation. What would have been automatic then needs a
  manager, and has a manager's times, though `combined_risk` is the true figure. An approval doesn't
  shorten those hours, and no other kind of ending starts them.
- A revocation that an earlier build saved starts the 24 hours too, but a role that it left in another
  elevation isn't taken until that's revoked.

**Checks**
- The service calls no other system, so a gateway isn't told when a role is taken away. One that has to
  honor that at once asks every time.
- A gateway should ask only about what permanent rights refuse, since each refusal is learned from.
- If a role is held through several elevations, a use counts for the three that end last, and
  `until` is the latest of theirs.
- A check ignores an idempotency key, and gets 404 for an unknown employee.

**The catalog**
- It holds 20,000 actions and 5,000 roles, whose sizes add up to at most 500,000.
- An action's name is compared exactly, and has 1 to 200 printable ASCII characters, without spaces
  or `*`. A role's name has 1 to 100 letters, digits and `-_.:`.
- A role has only rated actions. An action can be rated again but not removed.
- Changing or removing a role also ends the pending requests for it.

**Suggestions**
- For each refused action, one elevation counts for each person who was refused it, which is the one
  that ended last. An elevation in which nothing was tried is left out. So is one that was asked for
  during an earlier one or within 24 hours of its end, unless it shows all of that one's needs.
- They come from the 50 people who asked for those elevations last, whenever those ended.
- An action is suggested if at least three of them went on to need it, and more than half of those
  who hadn't been refused it at the start. A need is a use of one of the elevation's roles, a
  gateway's refusal or a further request, while it's active. Each elevation records its first 500,
  within README.md's limit on open elevations. A refusal or a request is recorded on the employee's
  ten active elevations that end last.
- If elevations with over 200 refused actions between them end at once, the later ones are learned
  from afterwards, at 100 actions a second. Each person's are learned from in the order that they
  ended, so their next ones wait for those. Of two that end together, the one asked for later is last.
- A suggestion names nobody, but says how many people it came from. The asker may be one of them, and
  someone who watches the counts can tell that a job has ended, and may guess whose in a small team.
- At most 100 are made, and none that the basic offer allows anyway or that no role allows.

**Missing roles**
- The report takes the last 1,000 elevations that were granted and have ended, and covers them again
  from today's catalog. Excess is the risk of what they'd be allowed but didn't need. A suggestion that
  wasn't used isn't a need. While an elevation's roles are unchanged, it's given no more excess than
  those have.
- It tries the 200 most promising roles that would serve one job, or all the jobs that took a role,
  and the best 20 that it finds for some of those jobs to share. It lists the best 20 of them all,
  which may overlap. Each figure is a cautious one for adding that role alone, so they don't add up.

**Accounts and the record**
- Nobody removes an account.
- Disabling someone ends their elevations as `disabled`. The only change of rank that ends them is to a
  gateway, as `made_gateway`, even if they already were one.
- The record is kept for good, and someone who pads their requests adds up to 20 MB a day.
