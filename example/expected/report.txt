Alder: 5 of 8 units complete, 1,965 votes exported, 449 withheld

Votes received so far
  Contest       Candidate   County total  Exported  Withheld
  Governor      Reyes, Ada    738 so far       674        64
  Governor      Stone, Bo     587 so far       535        52
  Governor      Write-in        3 so far         0         3
  Assembly 7    Okafor, Cy    756 so far       756         0
  Library Levy  Yes           200 so far         0       200
  Library Levy  No            130 so far         0       130

Lost: precincts and methods that can't be told apart
  P1:mail+P2:mail
    counted together by: Mail (A)
    in: Governor; Assembly 7

Lost: groups and ballot versions that are added together
  P3:mail
    the sum of: Mail (B); Drop Box (B)
    in: Governor

Lost: party lines that are added together
  Governor  Reyes, Ada  DEM  678 so far
  Governor  Reyes, Ada  WFP   60 so far

Withheld: units that aren't complete
  Governor in P2:poll, waiting for School (A)
  Governor in P3:mail, waiting for Drop Box (B)
    Reyes, Ada  64 so far
    Stone, Bo   52 so far
  Assembly 7 in P2:poll, waiting for School (A)

Withheld: candidates that have no state id
  Governor      Write-in    3 so far
  Library Levy  Yes       200 so far
  Library Levy  No        130 so far

Still being counted: contests that have no state id
  Library Levy, waiting for Drop Box (B)

Left out: precincts and methods that no source covers
  none
