# Notes

## Open questions
- **What should a missing reading count as?** SPEC.md only says "never idle". Counting it as the
  service's all-time peak would let one hour of monitoring outage put every service at its peak at
  once, and wipe out the saving. So it counts as the service's highest reading at that time of day.
  If that hour of the week has no reading above zero, it counts as the highest reading of all,
  and if every reading is zero, as one core or one GiB.
- **What about a service that can't be sized?** One may be too large for every server size, or have
  no processor or no memory reading in the planning hours. Placing it could break rule 3, and
  leaving it out would break rule 1. So the command names every such service, and prints no plan.

## Rules that must always hold
1. Every service is placed exactly once.
2. Services that must stay apart never share a server.
3. Each server keeps the required headroom, in processor and memory, in every planning hour.
4. Combined peaks match a plain version exactly.
5. Missing readings never count as idle.
6. The weeks held back for checking have no say in the plan.
7. The plan never costs more than giving each service a server of its own.
