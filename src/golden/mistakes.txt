The maps are: map, map bureau, map model, map hattie and map last.

Name a square from A1 to X16, as in: scout k7

Say what the crew should do, as in: ada kiowa k3 long 23-03

Hours run forward from 21 to 05, as in 23-03 or 22:30-03:30.

An order can name only one town, one square, one lens and one set of hours.

A crew that rests takes no square, lens or hours.

Ada: stays in Fossil, and rests, with no square to watch. Sleep tomorrow: 12h00.
Ben: stays in Nolan, and rests, with no square to watch. Sleep tomorrow: 12h00.
This burns 0 L of fuel, and leaves 220 L.

== The end of the summer ======================================================
In 0 nights and 0 km: 0 flashes, 0 pictures, 0 pairs: 0 points.
You come home with some nice pictures of stars.
To chase the same storms again, start with --seed 1.

