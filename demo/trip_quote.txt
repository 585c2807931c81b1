Row  Along × across  Off after  Customer  Pallets, from the floor up
1    90 × 200 cm     3          Nordverk  lathe
2    80 × 120 cm     1          Drukpol   paper, ink
2    80 × 120 cm     3          Nordverk  tools

Floor length  1.70 m of 13.60 m
Weight        1850 kg of 24000 kg

Customer Nordverk
Actual weight            1200 kg
By volume                1219 kg
By floor length, 1.70 m  2975 kg
Chargeable weight        2975 kg

Charge                   Basis                         PLN
Road PL                  342.5 km at 1.6000 PLN     548.00
Toll PL                  2975/24000 of 140.00 PLN    17.35
Ferry Świnoujście–Ystad  2975/24000 of 520.00 EUR   277.17
Road SE                  60 km at 3.0000 PLN        180.00
Fuel adjustment                                      21.84
Total                                              1044.36

Customer Drukpol
Actual weight             650 kg
By volume                 672 kg
By floor length, 0.80 m  1400 kg
Chargeable weight        1400 kg

Charge           Basis                        PLN
Road PL          342.5 km at 1.1000 PLN    376.75
Toll PL          1400/24000 of 140.00 PLN    8.17
Fuel adjustment                             11.30
Total                                      396.22

Trip total  1440.58 PLN
