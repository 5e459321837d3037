# Dispute intake interview

A call-desk console that narrows a cardholder's complaint to one reason code. SPEC.md describes it.
