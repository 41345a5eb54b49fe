time,lat,lon,wind_kmh,radius_km
2026-11-02T08:00+08:00,11.6,130.4,95,60
2026-11-02T14:00+08:00,11.9,129.3,120,50
2026-11-02T20:00+08:00,12.3,128.1,150,40
2026-11-03T02:00+08:00,12.7,126.9,185,30
2026-11-03T08:00+08:00,13.1,125.8,210,24
2026-11-03T14:00+08:00,13.5,124.8,215,20
2026-11-03T20:00+08:00,13.7,123.6,185,22
2026-11-04T02:00+08:00,14.1,122.4,150,30
2026-11-04T08:00+08:00,14.7,121.3,120,40
2026-11-04T14:00+08:00,15.4,120.2,95,55
2026-11-04T20:00+08:00,16.2,119.3,85,65
