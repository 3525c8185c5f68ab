test number_in {
  "medallion-001.svg"                  => 1
  "medallion-1000.svg"                 => 1000
  "medallion-000.svg"                  => none
  "medallion-7.svg"                    => none
  "medallion-0007.svg"                 => none
  "medallion-+07.svg"                  => none
  "medallion--07.svg"                  => none
  "medallion-007.SVG"                  => none
  "medallion-007.svg.tmp"              => none
  "medallion-99999999999999999999.svg" => none
  "007"                                => none
}
