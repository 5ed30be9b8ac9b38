// Holds interrupts for a guest system while its host has taken the processor away.

pub module
