county,contest,unit,status,candidate,votes
Alder,GOV,P1:poll,complete,reyes,225
Alder,GOV,P1:poll,complete,stone,190
Alder,GOV,P1:mail+P2:mail,complete,reyes,361
Alder,GOV,P1:mail+P2:mail,complete,stone,205
Alder,GOV,P2:poll,unreported,reyes,
Alder,GOV,P2:poll,unreported,stone,
Alder,GOV,P3:poll,complete,reyes,88
Alder,GOV,P3:poll,complete,stone,140
Alder,GOV,P3:mail,partial,reyes,
Alder,GOV,P3:mail,partial,stone,
Alder,AD7,P1:poll,complete,okafor,301
Alder,AD7,P1:mail+P2:mail,complete,okafor,455
Alder,AD7,P2:poll,unreported,okafor,
