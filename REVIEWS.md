# Reviews

## 2027-01-09, of 987e3b2
No wrong offer, approval, consent or check was found. There's one bug in the program, which takes
deliberate abuse, and one in README.md's example.

### What was tried
- 200 random histories of 250 steps on the built server, with kills, against a model written from
  NOTES.md. It compared offers, decisions, teams, checks, paged lists and `counted_with`.
- Strangers and each rank, repeats, 30 pieces at once, racing decisions, another person's cursor, a
  second server on the same data, a rescue administrator, and odd names and reasons.
- A journal cut in half. After a clean stop, the server refuses to start. After a kill, the library
  takes it for a torn write, logs that, and starts with what's left.
- In simulated time: a long outage, a lapse to the second, a full disk, and a new rating during a grant.
- 70,000 open elevations, a review of 200 people who each ask for 20,000 actions, and suggestions and
  the report on long jobs. The slowest reply took 2 seconds.
- Memory full at 128M, followed by a million checks, or 23,000 needs of one person's. Revoking still worked.

### Bugs
**1. With memory full, one employee can stop access from being taken away, by logging in and out.**
- *Input:* `STET_MEMORY=128M`. ann holds `logs` through 100 requests, each for `logs:read` and 13 new
  unknown actions of 200 characters. Others ask and give back until the smallest request gets 507.
  One employee then calls `POST /login` and `POST /logout` 45,000 times, which takes five minutes.
  Once that has stopped, security ends one of ann's elevations.
- *Right answer:* 200, and a check refuses her. NOTES.md says that with memory full, revoking,
  disabling, making a gateway and removing a role all work, whatever any one person has asked for.
  README.md's exceptions are for many people's data, or for work that has the memory for a moment.
- *What it did:* 507, and the same for a minute of retries. Disabling her, making her a gateway,
  `DELETE /roles/logs` and giving `logs:read` to a team got 507 too, while checks went on allowing
  her. After a restart with the same memory, the revocation got 200.
- It failed in all five runs with 45,000 or 60,000 logouts, whether they were ann's or someone
  else's. It worked after 30,000, after 60,000 logins alone, and after an idle wait as long. Smaller
  revocations sometimes still worked. On a nearly empty server, 490,000 logouts did no harm.

**2. README.md's example of a team doesn't do what it says.**
- *Input:* its two blocks of shell, as written.
- *Right answer:* the three calls on Ann's request give `needs_consent`, pending, and then active.
- *What it did:* `not_pending`, `not_found` and `not_pending`. `$id` was that of her earlier elevation,
  from `counted_with`. The server's replies were right, and this review mends the example.

### For the owner to decide
Each of these was seen, and README.md or NOTES.md allows it or says nothing.
1. **A gateway that remembers an answer until its `until` ends a role that's in constant use.** NOTES.md
   lets it. ann gets `logs` at 09:00 for 8 hours, and the gateway is told 11:00. It next asks at
   11:00, and is refused, since the role has just dropped as `unused`. So behind such a gateway, no
   grant outlasts one idle limit. Should gateways have to ask sooner, or be given an earlier time?
2. **An owner can read what's in requests that they can't open.** ann holds `pay`, asks separately for
   `logs:read` and `secret:thing`, and is refused `hr:complaint` by a gateway. Payroll's owner gets 404
   for the second request, but the first one's `needed_later` names all three actions. They also see
   `after_revocation` if the second is revoked. NOTES.md allows this under Owners, but rule 7 doesn't
   list it as an exception, and `counted_with` hides even a count for that rule's sake.
3. **A role with very many holders can't be removed, even with gigabytes free.** 130 people each made
   14 requests with 99 unknown actions of 200 characters. `DELETE /roles/logs` got 413, as did giving
   its action to a team, and checks went on allowing it. Removing it also got 413 with 30,000 requests
   of 20 actions of 60 characters, though not with 10,000. README.md warns of this only for full memory.
4. **After a new rating, uses keep the riskier role alive.** ann holds `rx` (`logs:read` and `x`, at 6)
   and `ry` (`logs:read` and `y`, at 8), and `x` is then rated 900. Her uses of `logs:read` count for
   `rx`, so `ry` drops, and she still has `x` seven hours later. Should "least risky" go by today's ratings?
5. **A full disk stops all temporary access.** On a simulated one, a check that would be allowed got
   the error `full`, and so did a revocation. Roles that were in use then dropped as `unused`.
6. **Large offers can miss the best roles, as README.md says.** On catalogs of 40 separate systems, none
   of 840 offers for up to 36 actions missed. 14 of 120 for 60 actions did, by at most 3.2% of the risk.
7. **A request within the limits can get 413,** if JSON has to escape most of it, as with 199 actions
   that are each nearly 200 quotation marks. That's unlikely to matter.

## 2027-01-09, a second review, of a190cb0
The code is the same as above, and this review looked where that one didn't. It found two more bugs,
and neither grants anything that wasn't approved. Bug 1 above is still open, and wasn't run again.

### What was tried
- Suggestions, recorded needs, extended offers and the report on missing roles, on 120 random histories
  of 300 steps with kills, against a model that tries every combination of roles. Every suggestion and
  total was right, and no saving was overstated. These histories had no teams, and let no hours pass.
- Data from four earlier builds, which was all kept. The three without teams refuse to start on data
  that has one.
- About 30 odd account names, each of which was refused, or could be checked and disabled by its path.
- Memory full at 128M: changing large roles, taking someone out of a team of 2,000, demoting, disabling,
  a new password or rating, and revoking while an employee leaves 600 long lists unread.
- In simulated time: a clock that's put right, a gateway's session, and a renewal by a wider role.

### Bugs
**1. With memory full, an action can't be taken out of a very large role.**
- *Input:* `STET_MEMORY=128M`. The role `wide` has 19,999 actions of 60 characters, and ann holds it
  through one short request. Others ask and give back until the smallest request gets 507. With nothing
  else running, root sends `PUT /roles/wide` with all of its actions but the one that ann asked for.
- *Right answer:* 204, and a check refuses her. NOTES.md says that changing a role works with memory
  full. None of README.md's exceptions fits, since the role has one holder, and the spare memory is unused.
- *What it did:* 503 `unavailable`, on four tries over 30 seconds and again after a restart, while checks
  went on allowing her. `DELETE /roles/wide` worked, but the narrower role then couldn't be added.
- It did the same with 10,000 actions of 200 characters. With 19,999 of 200, it got 500 `unsure` at 128M
  and 503 at 256M, and worked at 512M. At 128M, 10,000 of 40 and 5,000 of 200 worked, and the sizes in
  between came and went.

**2. One unrelated job can hide the role that would have avoided the most excess.**
- *Input:* `db:0` to `db:9` are rated 5, and `iam:grant` 1,000. The only role, `admin`, has all eleven.
  120 elevations are asked for, approved and given back, one for each set of three `db:` actions. So is
  one more, for `iam:grant`. root calls `GET /missing-roles`.
- *Right answer:* a role of the ten `db:` actions comes first, or one that's about as good. SPEC.md says
  that administrators see which missing roles would have avoided the most excess. Adding that role takes
  the report's own `excess` from 124,250 to 4,250. Without the last elevation, the report does put it first.
- *What it did:* that role isn't listed. The best of the 20 is `db:7`, `db:8` and `db:9`, which avoids
  1,035, or under 1%. Adding all 20 avoids only 20,700. Nothing in the reply or README.md warns of this,
  and NOTES.md only says that the 200 most promising roles are tried.
- It isn't special to that input. With one `admin` role over five systems, and 1,000 random jobs that each
  kept to one system, the best that was listed avoided 32,402. A role for the busiest system avoids 791,588.

### For the owner to decide
Each of these was seen, and README.md or NOTES.md allows it or says nothing.
1. **A grant that's made while the clock is fast outlasts its limits once the clock is put right.** With
   the clock ten days fast, ann was granted a role for an hour, with an idle limit of 20 minutes. The clock
   was corrected. After five days without a use she was allowed, and still was after five hours of uses.
   README.md says that the proofs trust the clock. Should a grant that's dated in the future be refused?
2. **A gateway is signed out 30 days after its login, however busy it is,** and by 20 or so later logins
   to the same account. Its checks then fail until it logs in again. Neither README.md nor NOTES.md says so.
3. **A renewal by a wider role can drop while the employee is working.** ann gets `log-reader` at 09:00,
   and uses `logs:read` every ten minutes. At 14:00 she asks for that and `logs:export`, and gets
   `log-admin` until 22:00. Her uses count only for the narrower role, so `log-admin` drops as `unused` at
   16:00, and she's refused from 17:00. Should a use also keep the role that would outlast the narrower one?
4. **A revocation leaves the same action in another role.** ann holds both of those roles, and the
   elevation for `log-reader` is revoked. She's still allowed `logs:read`, and the reply doesn't say so.
   Rule 8 is about roles, but whoever revokes may expect the action to stop.
5. **Editing a role uses memory for good, even if nobody ever held it.** At 128M, after about 270 edits of
   one role of 2,500 actions, new requests got 507. Removing the role and restarting didn't help. That
   would matter if the catalog is copied from another system each night.
6. **A team's only owner can be disabled without warning.** Outsiders' requests for its actions then wait
   for a consent that nobody can give, until an administrator changes the team.

## What became of these
The owner has decided them all. The logins, the owner's `needed_later`, the role with very many holders
and the hidden missing role are mended. The rest stay, and README.md warns of the main ones.
