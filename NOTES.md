# Notes

## Open questions
- **Is "nearest" by distance, even if that means a walk?** Taken as yes. Directions take the shortest
  way from any main road, though a longer one might let a motorcycle get closer.
- **What happens to a saved address when its own lane is redrawn?** The service doesn't guess. The
  address is out of date, with no directions, until the customer saves it again.
- **Who are mappers and couriers?** Members whom the admin appoints, for one area at a time.

## What must always hold
1. If I answer truthfully and the map is right, my door is never ruled out.
2. Left and right are taken from the way that I said I was travelling, and a courier's from the way
   that the directions send them.
3. My directions start on the nearest main road, and follow connected lanes to my door.
4. A courier is never sent down a footpath on a motorcycle, and is told where to stop.
5. If several places fit, my address says that it's uncertain, and lists every one.
6. A correction never raises trust in a landmark, and one courier can't discredit it alone.
7. Only I see my answers or change my address. Only the area's couriers see my directions.
