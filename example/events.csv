event,athlete
Relay,101
Relay,102
Relay,103
Relay,104
Relay,105
Relay,106
Relay,107
Relay,108
100 m,101
100 m,110
Shot put,111
