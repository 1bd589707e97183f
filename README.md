# reach

Works out which stretches of a network lie within a travel budget, and which source is nearest.
