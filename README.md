# virq
Interrupts for a sleeping guest: a package that holds interrupts for descheduled guest systems, fits the most urgent into a few delivery slots and repays missed timer ticks.
