CUTTING INSTRUCTIONS
None.

HANDOVER ORDERS
Sample 2019/4, left over from auk-femur
  1. collagen (Haddad) receives 18 mg and returns 3 mg

REFUSALS
None.
