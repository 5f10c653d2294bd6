# Order By, Arrive By

Turns warehouse cutoffs, packing hours and carrier calendars into a delivery promise, along with the
last moment that the promise still holds.
