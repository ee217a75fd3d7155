This manual is made up. Don't use its figures on an aircraft.

= 32-41-10 Deleted

= 32-41-11 Main wheel installation
Put the wheel on the axle, and install the axle nut.
[K100] Tighten the axle nut to the torque limit of 400 Nm.
[K200] Tighten the axle nut to the torque limit of 450 Nm.
Lock the axle nut.

= 32-41-12 Nose wheel installation
Torque limit values are for dry threads.
The torque limit for the nose axle nut is 210 Nm.

= 32-42-27 Brake installation
Install the brake on the axle.
[?] After bulletin 17, a new axle nut has a torque limit of 430 Nm.
Tighten each brake bolt to the torque limit of 60 Nm.
