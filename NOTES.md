# Notes

## Open questions about the spec

- **Who is "eligible"?** The spec doesn't say. Here a team is eligible for a machine's spare capacity
  unless it has said that it has no waiting tasks, or that its task is larger than what's spare, or
  it's sitting out on that machine after declining or ignoring an offer of it.
- **What if a machine stays silent after a restart?** No share can be exact without it, so the
  allocator makes no offers until every machine has reported, however long that takes.
- **Should capacity be saved up for a large task?** It isn't, and running tasks are never stopped. So
  a team with large tasks can wait for as long as small tasks keep filling the gaps.

## Rules that must always hold

1. An offer never goes to another team while mine is eligible and has a lower dominant share. Shares
   are compared exactly, and count the offers that a team hasn't answered yet.
2. On every machine, free, offered and used resources add up to its capacity, and none is negative.
3. Accepting a withdrawn offer launches nothing, whether it expired, was answered already or was
   made before a restart.
4. What my tasks are using is never offered to anyone, even after lost messages or a restart.
5. Each of my tasks runs once: none is started twice, and none is forgotten.
6. Teams that decline or ignore their offers can't keep a machine from a team that would use it.
