// Saving numbers and reading them back.
import csv { Csv }
import doubledouble { DoubleDouble }

data Star { name: Text, mass: DoubleDouble }

Star is Csv

test "the Sun's mass is read back from CSV" {
  sun = Star { name: "Sun", mass: DoubleDouble.parse("1.989e30") }
  var sheet = csv.Writer.for_programs(',')
  sheet.write_header<Star>()
  sheet.write_record(sun)
  text = sheet.take_text()
  expect text == "name,mass\r\nSun,1.989e+30\r\n"
  expect csv.decode<Star>(text, ',') == [sun]
}
