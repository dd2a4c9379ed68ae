101 NH 03301 C001
102 NH 03301 C001
103 NH 03301 C001
104 NH 03301 C001
105 NH 03301 C001
106 NH 03301 C001
107 NH 03301 C001
108 NH 03301 C002
109 NH 03301 C002
110 NH 03301 R001
111 NH 03431 C001
112 NH 03431 C001
113 NH 03755 C004
114 VT 05401 C002
