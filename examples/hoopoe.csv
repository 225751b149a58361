id,time,place,latitude,longitude,markings,notes
H1,2026-10-17 07:40,Holme dunes,52.9745,0.5520,age=adult; tail=full,Came in off the sea
H2,2026-10-17 08:05,Holme dunes,52.9745,0.5520,tail=full,Feeding on the golf course
H3,2026-10-17 08:10,Winterton dunes,52.7250,1.6900,age=first-year?,Flushed by a dog
H4,2026-10-17 09:30,Titchwell,52.9630,0.6040,age=adult; ring=none,Photographed in the car park
H5,2026-10-17 10:15,Horsey Gap,52.7590,1.6500,age=first-year; tail=gap,Two tail feathers missing
H6,2026-10-17 12:00,Burnham Overy,52.9650,0.7450,,Flew east along the sea wall
H7,2026-10-17 13:20,Sea Palling,52.7890,1.6010,tail=gap,On a lawn
H8,2026-10-17 15:45,Holkham,52.9660,0.8140,age=adult; ring=none,Crest raised at a magpie
H9,2026-10-18 08:00,Cley,52.9580,1.0560,age=adult?,Distant views in rain
H10,2026-10-18 08:20,Happisburgh,52.8240,1.5330,age=first-year,By the lighthouse
H11,2026-10-18 11:00,Dereham,52.6810,0.9400,age=adult; ring=metal,In a garden; ring on the left leg
H12,2026-10-18 14:30,Cromer,52.9310,1.3020,,Seen from a bus
