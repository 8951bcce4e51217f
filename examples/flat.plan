# A one-bedroom flat. Lengths are in centimetres, east and then south from a north-west corner.

chair width 64 length 105 axle 30
reach 80 low 40 high 125

room bedroom at 0 0 size 380 330
room bathroom at 390 130 size 190 200
room kitchen at 590 0 size 260 330
room hall at 0 340 size 850 135
room lounge at 200 485 size 470 320

door "bedroom door" in bedroom south at 200 width 86 hinge west swings in
door "bathroom door" in bathroom south at 20 width 81 hinge west swings in
opening "kitchen arch" in kitchen south at 20 width 84
opening "lounge arch" in lounge north at 180 width 120

furniture bed in bedroom at 0 0 size 140 200 height 55
furniture wardrobe in bedroom at 260 0 size 120 60
furniture shower in bathroom at 110 0 size 80 90
furniture basin in bathroom at 20 0 size 60 40 height 85
furniture counter in kitchen at 0 0 size 260 60 height 90
furniture fridge in kitchen at 195 60 size 65 65
furniture dresser in hall at 590 90 size 100 45 height 85
furniture sofa in lounge at 0 90 size 90 210 height 85
furniture table in lounge at 150 150 size 60 110 height 45
furniture bookcase in lounge at 440 60 size 30 160

shelf clothes on wardrobe at 60 60 height 120
shelf tap on basin at 30 22 height 95
shelf kettle on counter at 90 35 height 100
shelf mugs on counter at 150 30 height 145
shelf books on bookcase at 0 80 height 90

spot bedside in bedroom at 200 80 facing south
spot window in lounge at 320 230 facing north

errand "Get dressed" from bedside to clothes
errand "Find a book" from bedside to books
errand "Wash hands" from bedside to tap
errand "Boil the kettle" from window to kettle
errand "Fetch a mug" from window to mugs
errand "Go to bed" from window to bedside
