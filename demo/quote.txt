Row  Along × across  Pallets, from the floor up
1    80 × 120 cm     tiles, lamps
1    100 × 120 cm    paper, glass
2    90 × 200 cm     lathe

Actual weight            2520 kg
By volume                2626 kg
By floor length, 1.90 m  3325 kg
Chargeable weight        3325 kg

Charge                   Basis                         PLN
Road PL                  342.5 km at 2.2000 PLN     753.50
Toll PL                  3325/24000 of 140.00 PLN    19.40
Ferry Świnoujście–Ystad  3325/24000 of 520.00 EUR   309.78
Road SE                  60 km at 3.0000 PLN        180.00
Fuel adjustment                                      28.01
Total                                              1290.69
