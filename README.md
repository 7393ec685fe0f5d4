# breaktable
A compacting heap for a device with a few kilobytes, and none to spare for collecting them.
