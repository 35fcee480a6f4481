# The Endless Ceilidh

A Scottish social dance that never stops, served over TCP to any line-by-line client.
