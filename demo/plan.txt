CUTTING INSTRUCTIONS
auk-femur: 5200 mg before, 5035 mg after, 5000 mg reserved
  - cut 150 mg as sample 2027/1, with 15 mg of waste
olive-leaf: 310 mg before, 303 mg after, 300 mg reserved
  - cut 6 mg as sample 2027/2, with 1 mg of waste

HANDOVER ORDERS
Sample 2019/4, left over from auk-femur
  1. isotopes (Moreau) receives 30 mg and returns 18 mg
Sample 2027/1, newly cut from auk-femur
  1. microscopy (Tanaka) receives 150 mg and passes on 150 mg
  2. genome (Okafor) receives 150 mg and passes on 100 mg
  3. radiocarbon (Lindqvist) receives 100 mg and uses it up
Sample 2027/2, newly cut from olive-leaf
  1. stomata (Silva) receives 6 mg, applies gold coat, and returns 6 mg

REFUSALS
proteins (Haddad)
  - leftover 2019/4 weighs 30 mg, but 60 mg is needed
  - sharing sample 2027/1 would take 60 mg more, but its specimen can spare 35 mg
  - a new cut would take 60 mg and 15 mg of waste, but specimen auk-femur can spare 35 mg
  - specimen auk-skull is spoiled for this study by glue
