vehicle,time,quantity,odometer
Van 1,2026-03-02 07:55,21.4,48210
Van 2,2026-03-02 08:20,22.9,17030
Van 1,2026-03-06 17:10,19.8,4859
Van 2,2026-03-07 12:05,23.5,17410
Van 2,2026-03-07 12:40,21.0,17425
Van 1,2026-03-11 08:02,12.0,48975
Van 2,2026-03-12 09:15,22.6,17800
