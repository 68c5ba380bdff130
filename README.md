# fieldplan

Turns named field changes into safe word writes, for control blocks where reading or writing a neighboring field has consequences.
