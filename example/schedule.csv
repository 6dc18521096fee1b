step,reagent,volume_per_channel_nl,channels
bind,Beads,45000,96
first wash,Ethanol 80%,200000,96
second wash,Ethanol 80%,200000,96
elute,Elution buffer,30000,96
controls,Elution buffer,30000,8
