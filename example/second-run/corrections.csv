contest,precinct,method,reason
GOV,P1,poll,Hand recount
