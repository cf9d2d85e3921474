import ./rules/measures { Centimeters }

expect cm(Centimeters.units(15_000)) == "150 cm" and cm(Centimeters.units(250)) == "2.5 cm"
expect short(Centimeters.units(0)) == "0" and short(Centimeters.units(1005)) == "10.05"
expect ends(1) == "1 end" and ends(2609) == "2,609 ends"
expect kg(31) == "0.031 kg" and kg(1_234_500) == "1,234.500 kg"
