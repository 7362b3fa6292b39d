# Notes

## Open questions
- **Does a gap break a breach?** The spec says that one unbroken breach is one page, and that a gap is never healthy. So here a gap pauses a breach: it can't end one or cause a second page, and its time doesn't count toward the wait. A pager that resolves an alert when the data stops would send more pages than this shows.
- **Is the alert firing during a gap?** Here nobody knows, so it gets no credit. An incident that lies wholly in a gap is missed, and marked "no data".
- **Is an incident caught if the alert was already firing?** Here it is, but it's flagged, counted on a line of its own, and has no delay.

## What must always hold
1. The rule never peeks: whether I'm paged at some moment depends only on the readings up to that moment.
2. One unbroken breach pages me once, as soon as it has lasted long enough, and never sooner.
3. An incident is caught only if the alert was firing during it.
4. An alert that was already firing never passes for instant detection.
5. A gap is never taken for healthy readings, and I can see it at every zoom.
6. A page is needless just when its alert fired during no incident, and those that came in my night are counted apart.
7. The rule that I save is the rule on the screen, and saving replaces no file of mine without asking.
