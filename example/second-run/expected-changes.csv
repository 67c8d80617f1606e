county,contest,unit,candidate,change,was,now,reason
Alder,GOV,P1:poll,reyes,lowered,225,223,Hand recount
Alder,GOV,P2:poll,reyes,new,,181,
Alder,GOV,P2:poll,stone,new,,201,
Alder,AD7,P2:poll,okafor,new,,288,
