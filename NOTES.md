# Notes

## Rules that must always hold
1. Every entry appears once, with all of its lines together.
2. Entries from one file keep their order.
3. An entry's range holds every time that the evidence allows, so a repeated hour is resolved only
   when the evidence settles it.
4. A range is no wider than the evidence makes it, so a repeated hour that is settled is resolved.
5. Entries from different files whose ranges overlap are never shown as certainly ordered.
6. Evidence that contradicts itself is refused, and never turned into a timeline.
