counting_group,ballot_version,contest,candidate,party,votes,reported
Town Hall,A,Governor,"Reyes, Ada",DEM,208,yes
Town Hall,A,Governor,"Reyes, Ada",WFP,15,yes
Town Hall,A,Governor,"Stone, Bo",REP,190,yes
Town Hall,A,Governor,Write-in,,2,yes
Town Hall,A,Assembly 7,"Okafor, Cy",DEM,301,yes
School,A,Governor,"Reyes, Ada",DEM,172,yes
School,A,Governor,"Reyes, Ada",WFP,9,yes
School,A,Governor,"Stone, Bo",REP,201,yes
School,A,Governor,Write-in,,0,yes
School,A,Assembly 7,"Okafor, Cy",DEM,288,yes
Firehouse,B,Governor (Vote for 1),"Reyes, Ada",DEM,88,yes
Firehouse,B,Governor (Vote for 1),"Reyes, Ada",WFP,0,yes
Firehouse,B,Governor (Vote for 1),"Stone, Bo",REP,140,yes
Firehouse,B,Governor (Vote for 1),Write-in,,0,yes
Firehouse,B,Library Levy,Yes,,130,yes
Firehouse,B,Library Levy,No,,91,yes
Mail,A,Governor,"Reyes, Ada",DEM,320,yes
Mail,A,Governor,"Reyes, Ada",WFP,41,yes
Mail,A,Governor,"Stone, Bo",REP,205,yes
Mail,A,Governor,Write-in,,1,yes
Mail,A,Assembly 7,"Okafor, Cy",DEM,455,yes
Mail,B,Governor (Vote for 1),"Reyes, Ada",DEM,60,yes
Mail,B,Governor (Vote for 1),"Reyes, Ada",WFP,4,yes
Mail,B,Governor (Vote for 1),"Stone, Bo",REP,52,yes
Mail,B,Governor (Vote for 1),Write-in,,0,yes
Mail,B,Library Levy,Yes,,70,yes
Mail,B,Library Levy,No,,39,yes
