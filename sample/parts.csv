id,group,description,diameter_mm,length_mm,material
1001,bolts,HEX BOLT M8x40 A2,,,
1002,bolts,HEX BOLT M10x60 A2,,,
1003,bolts,"HEX BOLT M2,5x16 A2",,,
1004,bolts,HEX BOLT M12x80 STEEL,,,
1005,bolts,HEX BOLT M6x25 STEEL,,25,
1006,bolts,DIN 912 CAP SCREW M5x20 STEEL,,,
1007,bolts,DIN 912 CAP SCREW M4x12 A2,,,
1008,bolts,DIN 933 HEX BOLT M16x100 STEEL,,,
1009,bolts,STUD M8x120 BRASS,,,
1010,bolts,STUD M6x45 BRASS,,,
1011,bolts,SET SCREW M3x8 A2,,,
1012,bolts,"SET SCREW M1,6x5 STEEL",,,
2001,rods,"ROD Ø12,5 L=1,5m BRASS",,,
2002,rods,ROD Ø8 L=2m BRASS,,,
2003,rods,ROD Ø20 L=75cm BRASS,,,
2004,rods,"ROD Ø6 L=0,07m STAINLESS STEEL",,,
2005,rods,"ROD Ø3,175 L=330mm STAINLESS STEEL",,,
2006,rods,ROUND BAR Ø40 L=3m STAINLESS STEEL,,,
2007,rods,BRASS ROD L=50cm Ø4,,,
2008,rods,"BRASS ROD L=1,1m Ø10",,,
2009,rods,"ROD Ø1,2cm L=25cm BRASS",,,
3001,hoses,HOSE 12mm 5m PVC,,,
3002,hoses,HOSE 19mm 25m PVC,,,
3003,hoses,"HOSE 6mm 2,5m SILICONE",,,
3004,hoses,AIR LINE 10m 8mm PVC,,,
3005,hoses,"FUEL LINE 1,5 m 7,5 mm SILICONE",,,
3006,hoses,"HOSE 1/2"" 15m PVC",,,
4001,nuts,HEX NUT M8 STEEL,,,
4002,nuts,HEX NUT M10 STEEL,,,
4003,nuts,WING NUT M6 BRASS,,,
4004,nuts,LOCK NUT M12 STEEL,,,
4005,nuts,COUPLING NUT M8x24 STEEL,,,
