# Notes

## Rules that must always hold
1. Every container is in exactly one place. A stack only changes at its top, and stays within its height.
2. An impossible order is refused with a reason, changes nothing, and never costs me the run. The one exception is a ship, block or stack number above 2^56, as README.md says. A machine that's refused changes nothing either. Nor does a refused move of a cut-off, which never costs me the run.
3. A ship's causes add up to its delay, to the second.
4. Blame lands on the real holdup: a crane waiting on a truck stuck at the yard is a yard delay. That holds when it reaches my ship by way of another ship, too. It stops at a full yard, whatever keeps it full.
5. Compared runs face the same arrivals and the same breakdowns, whatever I order or buy.
6. Pausing or copying a run changes nothing about it, and what I do to a copy never touches the original.
7. A run that can't go on says so, and says who is waiting for what, whichever machines I've parked.
8. A view shows the terminal as it is, and every job that it offers is accepted.
9. No time that a ship loses at its berth goes to too few trucks while another berth has a line, unless another ship passed it on.
10. A ship sails with exactly its own exports and those rolled to it, less those rolled from it. No container is ever booked on two ships, or rolled to one that has sailed.
11. From its cut-off on, a ship has no export that hasn't come, and none that came in time is ever rolled.
12. Cut-offs change nothing in a run that has none, or in which none rolls anything. That goes for moved ones too, apart from what comes of asking machines again.
13. Once a cut-off is moved, only its new time counts. Moving one that's still to come to the time that it has changes nothing at all.
14. One holdup is never charged to a ship both directly and again by way of another ship's container.
15. A machine that breaks while it's waiting until a time moves no blame, apart from rounding.

## Other rules
- A drive takes the distance along the two axes at the truck's speed, rounded up to a second. Roads never jam.
- A crane stays at its berth or block, and every lift takes its `lift_time`. Cranes don't get in each other's way.
- Ships take their berth in the order they arrive, and ties go by the order in the scenario. Mooring takes no time.
- A ship's containers may be unloaded and loaded in any order. Trucks can't be sent for a ship until it's at its berth.
- Nothing is set down on the quay. A crane holds an import until an empty truck is there, and the ship doesn't sail until then.
- A truck is free as soon as a crane starts to lift its container off. A road truck's way out isn't modeled.
- Every container goes by way of the yard, even from one ship to another. One that nobody takes away stays there.
- A container has come if it started in the yard, when it's handed from its ship's crane to a truck, or when its road truck gets to the gate. If one comes each way in the same second, the road decides.
- A cut-off comes before all else in its second. It rolls what's still to come to the next ship, or to no ship if there's none, and the wait for that cargo keeps the blame that it had then.
- A container may be rolled to the very ship that's bringing it, which lands it and loads it again.
- A cut-off that rolls something is a change, and so is moving one to another time. So machines that were told to wait are asked again if they have work. One that's broken is asked after its repair, and its breakdown may take blame from the change on.
- A cut-off has been reached from its own second on, even if it rolled nothing, and can't be moved then. None can be taken away.
- The sample rules load an export that's waiting on a truck before they lift any import, even a connection.
- While several containers are still to come, one by road decides if there is one, and otherwise one on the ship that arrives last. Of ships that arrive together, that's the one listed last. So a paused report may show late cargo that the finished one puts down to a holdup.
- While a ship has containers without a truck, its wait for one is blamed by its own trucks or by the whole fleet, whichever has the larger share stuck. After that, only its own count.
- A holdup of trucks that no crane has felt yet is blamed later for one round trip at most. That's the slowest truck's, from the ship's berth to the farthest block.
- A truck that has been handed its import isn't in line, even if it stays at the berth.
- If a machine is still broken when its wait until a time ends, its breakdown may take blame from then on, once the machine has work. For a quay crane, a ship at its berth is enough.
- A truck that stands under a crane that's waiting for another truck takes no share of the blame. One that's kept under a broken crane, while another crane has no truck, counts as that breakdown.
- Of a ship's exports that haven't reached the yard, the nearest one that's held up decides the blame. But a queue at the gate outranks a queue or digging at the yard.
- A ship's last few lifts are shared among only as many spots as there are containers left. So with too few cranes, `lifting` is a little more than a full set would take: 185 s and not 120, for eight 60 s lifts with one crane of four.
- Late cargo that a ship takes over from the one ahead of it at the berth stays late cargo, whatever brings its own exports.
- A ship whose trucks were held up before a connection came off has lost that time before it, even if its cranes only wait afterward. That time comes off what's passed on, but only as far as the ship goes on to be charged for that cause.
- A wait for cargo is followed from ship to ship until it leads back to a berth that it has been through. That last wait stays late cargo, and so does a ship's wait for a container of its own.
- Sending a container to a block promises it a slot. Leaving room to dig is up to the dispatcher.
- A road truck whose container isn't in the yard yet parks outside, and joins the gate's queue when it is.
- Breakdowns go by the clock, and follow from the seed and the machine's name and description. Uptimes and repairs are exponential. A breakdown pauses a lift or a drive, and a broken truck can still be loaded and unloaded.
- A machine that's added midweek has the breakdowns it would have had from the start, so it may arrive broken.
- Machines that need orders at the same moment are asked in the scenario's order. One that was told to wait is asked again at the next change that finds work for it, and a change of dispatcher isn't one.
- Gridlock is reported once the whole terminal has stopped, no cut-off that's to come would roll anything, and no broken machine that isn't parked has work to come back to. A dispatcher that keeps shifting containers or setting timers never stops, so its run is paused at the time that was asked for.
- A parked machine is asked again only if something else keeps the run going until 1,000,000,000.
- A scenario's times, durations, speeds, heights and crane spots are at most 1,000,000,000, so that sums can't overflow.
