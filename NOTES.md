# Notes

## Open questions
- **What happens when the battery fills or empties?** SPEC.md says that power changes only on an
  execute, but a full battery can't go on charging. Here the *setpoint* changes only on an execute.
  At a limit of charge the measured power drops to 0 and an alarm is raised, and power doesn't flow
  again until the next execute.
- **Does "none lost" reach across connections?** Here it does: an event is kept until some
  connection has acknowledged it. So an event that was sent but not acknowledged comes again on the
  next connection, with its first time tag, and "no older reading after a newer one" holds within
  each connection. The station can't tell clients apart, so one that reconnects isn't sent what
  another acknowledged meanwhile. Nothing outlasts a restart.

## Rules that must always hold
1. The power setpoint changes only when I execute the value that I selected, on the same
   connection, before the selection expires. One selection is good for one execute.
2. The battery never runs above its rating, or charges or discharges past its limits.
3. I'm never sent more unacknowledged frames than the window allows, and they're numbered in order.
4. A full window stops no timer: my frames are still acknowledged, an idle link is still tested,
   and a dead link is closed.
5. No event is lost, and an interrogation doesn't hold events back until it ends.
6. I never get an older reading of a point after a newer one.
