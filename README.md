# How Long to Water

A UDP server that gives drip irrigation valves their running times from a daily soil water balance.
