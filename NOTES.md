# Notes

## Rules that must always hold
1. Every container is in exactly one place. A stack only changes at its top, and stays within its height.
2. An impossible order, machine or move of a cut-off is refused with a reason, changes nothing, and never costs me the run. The one exception is an order with a ship, block or stack number above 2^56, as README.md says.
3. A ship's causes add up to its delay, to the second.
4. Blame lands on the real holdup: a crane waiting on a truck stuck at the yard is a yard delay. It stops at a full yard, whatever keeps it full. That holds when it reaches my ship by way of another ship too, but one holdup is never charged to a ship both directly and again by way of another ship's container.
5. No time that a ship loses at its berth goes to too few trucks while another berth has a line, unless another ship passed it on.
6. A machine that breaks while it's waiting until a time moves no blame, apart from rounding.
7. Compared runs face the same arrivals and the same breakdowns, whatever I order or buy.
8. Pausing or copying a run changes nothing about it, and what I do to a copy never touches the original.
9. A run that can't go on says so, and says who is waiting for what, whichever machines I've parked.
10. A view shows the terminal as it is, and every job that it offers is accepted.
11. A ship sails with exactly its own exports and those rolled to it, less those rolled from it. From its cut-off on, it has no export that hasn't come, and none that came in time is ever rolled. No container is ever booked on two ships, or rolled to one that has sailed.
12. Cut-offs change nothing in a run in which none rolls anything. That goes for moved ones too, apart from what comes of asking machines again.
13. Once a cut-off is moved, only its new time counts. Moving one that's still to come to the time that it has changes nothing at all.

## Other rules
These are the rules that neither SPEC.md nor README.md gives.

### The terminal
- A drive takes the distance along the two axes at the truck's speed, rounded up to a second. Roads never jam.
- A crane stays at its berth or block, and every lift takes its `lift_time`. Cranes don't get in each other's way.
- Ships take their berth in the order they arrive, and ties go by the order in the scenario. Mooring takes no time.
- A ship's containers may be unloaded and loaded in any order. Trucks can't be sent for a ship until it's at its berth.
- Nothing is set down on the quay. A crane holds an import until an empty truck is there, and the ship doesn't sail until then.
- A truck is free as soon as a crane starts to lift its container off. A road truck's way out isn't modeled.
- Every container goes by way of the yard, even from one ship to another. One that nobody takes away stays there.
- Sending a container to a block promises it a slot. Leaving room to dig is up to the dispatcher.
- A road truck whose container isn't in the yard yet parks outside, and joins the gate's queue when it is.
- Breakdowns go by the clock, and follow from the seed and the machine's name and description. So a machine that's added midweek has those that it would have had from the start, and may arrive broken.
- Uptimes and repairs are exponential. A breakdown pauses a lift or a drive, and a broken truck can still be loaded and unloaded.
- A scenario's times, durations, speeds, heights and crane spots are at most 1,000,000,000, so that sums can't overflow.

### Asking for orders
- Machines that need orders at the same moment are asked in the scenario's order.
- For a machine that was told to wait, a cut-off that rolls something is a change, and a new dispatcher isn't. If it's broken when there's a change, it's asked after its repair, and its breakdown may take blame from the change on.
- Gridlock is reported once the whole terminal has stopped, and no broken machine that isn't parked has work to come back to. A dispatcher that keeps shifting containers or setting timers never stops, so its run is paused at the time that was asked for.
- A parked machine is asked again only if something else keeps the run going until 1,000,000,000.
- The sample rules load an export that's waiting on a truck before they lift any import, even a connection.

### Cut-offs
- A cut-off comes before all else in its second, and has been reached from then on, even if it rolled nothing. None can be taken away.
- A container may be rolled to the very ship that's bringing it, which lands it and loads it again.

### Blame
- A ship's last few lifts are shared among only as many spots as there are containers left. So with too few cranes, `lifting` is a little more than a full set would take: 185 s and not 120, for eight 60 s lifts with one crane of four.
- While a ship has containers without a truck, its wait for one is blamed by its own trucks or by the whole fleet, whichever has the larger share stuck. After that, only its own count.
- A holdup of trucks that no crane has felt yet is blamed later for one round trip at most. That's the slowest truck's, from the ship's berth to the farthest block.
- A truck that stands under a crane that's waiting for another truck takes no share of the blame. One that's kept under a broken crane, while another crane has no truck, counts as that breakdown.
- If a machine is still broken when its wait until a time ends, its breakdown may take blame from then on, once the machine has work. For a quay crane, a ship at its berth is enough.
- Of a ship's exports that haven't reached the yard, the nearest one that's held up decides the blame. But a queue at the gate outranks a queue or digging at the yard.
- If a ship's last containers come by road and off a ship in the same second, the road decides. Of ships that arrive together with containers still to come, the one that's listed last decides.
- Late cargo that a ship takes over from the one ahead of it at the berth stays late cargo, whatever brings its own exports.
- A wait for cargo is followed from ship to ship until it leads back to a berth that it has been through. That last wait stays late cargo, and so does a ship's wait for a container of its own.
