county,contest,unit,status,sources,reported,waiting_for
Alder,GOV,P1:poll,complete,1,1,
Alder,GOV,P1:mail+P2:mail,complete,1,1,
Alder,GOV,P2:poll,unreported,1,0,School (A)
Alder,GOV,P3:poll,complete,1,1,
Alder,GOV,P3:mail,partial,2,1,Drop Box (B)
Alder,AD7,P1:poll,complete,1,1,
Alder,AD7,P1:mail+P2:mail,complete,1,1,
Alder,AD7,P2:poll,unreported,1,0,School (A)
