# stuck

A Stet package that finds true deadlock among waiters that wait for all, any or some number of others.
