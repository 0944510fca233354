# Notes

## Open questions
- **What is a delay measured against?** The spec gives no due times. Here it's a ship's time in port, less the time that its lifts would take with as many cranes as fit on it. So buying a crane doesn't move the yardstick.
- **Should a ship sail without late cargo?** Here it never does: it waits, and the wait is blamed on the cargo.

## Rules that must always hold
1. Every container is in exactly one place.
2. An impossible order is refused with a reason, and changes nothing.
3. A ship's causes add up to its delay, to the second.
4. Blame lands on the real holdup: a crane waiting on a truck stuck at the yard is a yard delay.
5. Compared runs face the same arrivals and the same breakdowns, whatever I order or buy.
6. Pausing or copying a run changes nothing about it, and what I do to a copy never touches the original.
7. A run that can't go on says so, and says who is waiting for what.
