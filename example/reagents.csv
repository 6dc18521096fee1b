reagent,overage_nl,troughs,stock_nl
Beads,5000,,6000000
Elution buffer,,Low profile;Deep,
Ethanol 80%,10000,Deep,
