const record_file: [u8] = embed "../test/january-statements.jsonl"
const reject_file: [u8] = embed "../test/january-rejects.jsonl"

test "a record and a reject read back as they were written" {
  expect json.encode(parse_record(record_file.trim())).bytes == record_file.trim()
  expect json.encode(parse_reject(reject_file.trim())).bytes == reject_file.trim()
}

test "a line that's cut off anywhere is damaged" {
  (record, reject) = (record_file.trim(), reject_file.trim())
  for size in 0..record.size { expect parse_record(record[..size]) fails Damage { .. } }
  for size in 0..reject.size { expect parse_reject(reject[..size]) fails Damage { .. } }
}

test "a record that this program couldn't have written is damaged" {
  (right, wrong) = each(
    (`"period"`, `"custmer":"A LEE","period"`),
    (`"period"`, `"account":"1","period"`),
    (`"opening":412.50,`, ""),
    (`,"notes":[]`, ""),
    ("412.50", "412.51"),
    ("412.50", "412.501"),
    ("412.50", "92233720368547758.07"),
    ("-86.19", "86.19"),
    ("1999-01-14", "1999-02-30"),
    ("1998-12-15", "1999-01-15"),
  )

  expect parse_record(record_file.replace(right, wrong)) fails Damage { .. }
}

test "a reject that this program couldn't have written is damaged" {
  (right, wrong) = each(
    (`"account"`, `"acount"`),
    (`"reason":"missing_page",`, ""),
    (`,"end":"1999-01-14"`, ""),
    ("1998-12-15", "1999-01-15"),
  )

  expect parse_reject(reject_file.replace(right, wrong)) fails Damage { .. }
}
