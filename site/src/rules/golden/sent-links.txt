evensong-1900-0h-120e-60k-45b41-15a-30g-15c-45j-30l-15f-15i-15h-15d-15b-45h69-60e-30k-120c-30g-15l-15f69-15h-15i-15a-15f-15j-45d-15k-15e-15b-120l-15c-30h-15g-30f-15i-15k-15a-30e-15j-15d-60b-30l-60l70-15h-15c-15f-60l73-15k-15i-15g-45e
aurora-1900-0h-105e-90a-15g-15k-15c-45k77-15j-15f-30j74-15l-15f67-15i-15h-15d-15b-15h56-15e-60l77-15k-15e63-15g-45f-15k72-15j-15c-15a-15j77-15l-30i-45e-60e58-15i73-15k-15h68-15h-15k65-15g-15f-15d-15k77-15l-15b-15i-15l75-15j-15c-15i58-15e-15a-30l79-15k-15i70-15h-30f-45g-15l-60l74-15j-15i-15d-30b-15c-15i60-15e-15k-45k70-15h-15a-15f
vault-1900-0h-90h55-15e-60k-15a-15e62-15g-15c-15j-45c55-15j74-15l-15g58-15f-15l65-15i-15a50-15d-30i60-15e-15a45-15b-15h-15i69-15k76-15k-15b53-15c-15j-15b46-15a-15g-30j69-15j72-15g53-15i-15h69-15l-15i58-15f-15l62-15e-15d-15i70-15l79-15k-15h-15b-15k74-15j-15c-15a-45k79-15l-15i-15d63-15e-15a55-15g-15k-15e60-15f-15k63-15d-15h-30k74-15j-15a-30j77-15l-15c-15i-15e-15c45-15b-30i74-15k-30e63-15d-15k67-15h-15f-15j-30g-15d50-15a-15l
