# A made-up feed unit: two pumps send the tank's contents through a cooler to the reactor, and
# pump A also feeds a sample analyzer.

source    TK-100    "Feed tank"
valve     V-100     "Tank outlet"
junction  J-1       "Suction header"
pipe TK-100 -> V-100 -> J-1

# Pump A
valve     V-101     "Pump A suction"
equipment ST-101A   "Pump A strainer"
equipment P-101A    "Feed pump A"
drain     D-101     "Pump A casing drain"
junction  J-2       "Pump A discharge tee"
one-way   NRV-101A  "Pump A check valve"
junction  J-3       "Pump A discharge spool"
drain     D-102     "Pump A discharge drain"
valve     V-102     "Pump A discharge"
valve     V-103     closed "Pump A warm-up bypass"
junction  J-4       "Discharge header"
pipe J-1 -> V-101 -> ST-101A -> P-101A -> J-2 -> NRV-101A -> J-3 -> V-102 -> J-4
pipe J-4 -> V-103 -> J-2
pipe P-101A -> D-101
pipe J-3 -> D-102

valve     V-104     "Sample take-off"
consumer  AN-104    "Sample analyzer"
pipe J-2 -> V-104 -> AN-104

# Pump B
valve     V-111     "Pump B suction"
equipment ST-101B   "Pump B strainer"
equipment P-101B    "Feed pump B"
drain     D-111     "Pump B casing drain"
one-way   NRV-101B  "Pump B check valve"
valve     V-112     leaking "Pump B discharge"
pipe J-1 -> V-111 -> ST-101B -> P-101B -> NRV-101B -> V-112 -> J-4
pipe P-101B -> D-111

# The cooler and its bypass
valve     V-120     "Cooler inlet"
equipment E-120     "Feed cooler"
drain     D-120     "Cooler drain"
valve     V-121     "Cooler outlet"
valve     V-122     closed "Cooler bypass"
junction  J-5       "Reactor feed header"
pipe J-4 -> V-120 -> E-120 -> V-121 -> J-5
pipe J-4 -> V-122 -> J-5
pipe E-120 -> D-120

# The reactor has only a one-way valve between it and the product header.
valve     V-130     "Reactor inlet"
equipment R-130     "Reactor"
one-way   NRV-130   "Product check valve"
outlet    PH-1      "Product header"
pipe J-5 -> V-130 -> R-130 -> NRV-130 -> PH-1
