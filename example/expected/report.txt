Alder: 5 of 8 units complete, 1,965 votes exported, 449 withheld

Votes received so far
  Contest       Candidate   County total  Exported  Withheld
  Governor      Reyes, Ada           738       674        64
  Governor      Stone, Bo            587       535        52
  Governor      Write-in               3         0         3
  Assembly 7    Okafor, Cy           756       756         0
  Library Levy  Yes                  200         0       200
  Library Levy  No                   130         0       130

Lost: precincts and methods that can't be told apart
  P1:mail+P2:mail
    counted together by: Mail (A)
    in: Governor; Assembly 7

Lost: groups and ballot versions that are added together
  P3:mail
    the sum of: Mail (B); Drop Box (B)
    in: Governor

Lost: party lines that are added together
  Governor  Reyes, Ada  DEM  678
  Governor  Reyes, Ada  WFP   60

Withheld: units that aren't complete
  Governor in P2:poll, waiting for School (A)
  Governor in P3:mail, waiting for Drop Box (B)
    Reyes, Ada  64
    Stone, Bo   52
  Assembly 7 in P2:poll, waiting for School (A)

Withheld: candidates that have no state id
  Governor      Write-in    3
  Library Levy  Yes       200
  Library Levy  No        130

Left out: precincts and methods that no source covers
  none
