// No damage to an input crashes the program.
import server/scenarios { run_command, write_file }
import ../main { first_printing, with_tool }

test "damaged corrections and typed series are printed or refused, and never crash" (
  edits: List<(u16, u8?)>,
  damages_inventory: Bool,
) with scenarios {
  var rows = copy "copy,record,status,series,series number\n1,r1,in,The Farm,1-3\n2,r1,,Ranch".bytes
  var fixes = copy "kind,from,to\nseries,Farm,Ranch\nseries,El chico,\nsubject,*,\n".bytes
  fixes.extend("author,Garcia Ana,Ash\nauthor,Various,\n")
  if damages_inventory { damage(edit rows, edits) } else { damage(edit fixes, edits) }

  with_tool(() => {
    write_file("records", full_record)
    write_file("cart", rows)
    write_file("fixes", fixes)
    ran = run_command(first_printing("cart", "--corrections fixes"))
    damaged = if damages_inventory { "cart" } else { "fixes" }
    is_refused = ran.stderr.contains("bookcart: {damaged}:") and ran.stdout == ""
    expect ran.exit_code == if is_refused { 1 } else { 0 }
  })
}

// Each edit replaces a byte, or else removes one.
fn damage(edit damaged: List<u8>, edits: [(u16, u8?)]) {
  for (position, byte) in edits {
    if damaged.is_empty() { break }
    at = Int(position) % damaged.size
    if byte is some(new) { damaged[at] = new } else { damaged.remove(at) }
  }
}

const full_record = `
  =LDR  00000nam a2200000 a 4500
  =001  r1
  =008  990101s1999\\\\nyu\\\\\d\\\\\000\1\spa\d
  =020  \\$a0306406152 (large print)
  =041  1\$aspa$heng
  =100  1\$aGarc{acute}ia, Ana.
  =240  10$aKid.$lSpanish
  =245  13$aEl chico.$n2 :$bniño /$ctraducción de Rey.
  =490  1\$aFarm ;$vv. 1-3
  =650  \0$aGoats$xCare$vFiction.
  =700  1\$aRey, E.
  =800  1\$aAsh.$tFarm ;$v2.5
  `

test "damaged input is printed or refused, and never crashes" (
  edits: List<(u16, u8?)>,
  damages_inventory: Bool,
) with scenarios {
  var record = copy full_record.bytes
  var rows = copy "copy,record,status,title,language,large print\n1,r1,in,\"A: b\",spa,no".bytes
  if damages_inventory { damage(edit rows, edits) } else { damage(edit record, edits) }

  with_tool(() => {
    write_file("records", record)
    write_file("cart", rows)
    ran = run_command(first_printing("cart", "--staff staff --width 40 --lines 10"))

    // The copy has a typed title, so no damage to its record can stop the printing.
    is_refused =
      damages_inventory and ran.stderr.starts_with("bookcart: cart:") and ran.stdout == ""
    expect ran.exit_code == if is_refused { 1 } else { 0 }
  })
}
