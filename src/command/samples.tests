// Books that several of the command's tests share.
import server/scenarios { write_file }

// Every batch is ambiguous. B1 and B2 each have one of two equal salaries, R9 and R10.
pub fn write_ambiguous_batches() {
  write_file(
    "records",
    """
      id,date,amount
      R9,2026-03-09,8500.00
      R10,2026-03-09,8500.00
      R11,2026-03-10,312.75
      R12,2026-03-10,-200.00
      R13,2026-03-16,100.00
      R14,2026-03-16,200.00
      R15,2026-03-16,300.00
      R16,2026-03-16,300.00
      R17,2026-03-16,400.00
      """,
  )
  write_file(
    "batches",
    """
      id,total,from,to,items
      "Rabat, 3",600.00,2026-03-16,2026-03-16,
      B2,8300.00,2026-03-09,2026-03-10,2
      B1,8812.75,2026-03-09,2026-03-10,2
      """,
  )
}

pub const contested_batches = """
  id,total,from,to,items
  B4,15000.00,2026-03-16,2026-03-16,
  B5,15064.10,2026-03-16,2026-03-17,

  """

// B4 and B5 both require R1, and neither can use R3.
pub fn write_contested_transfer() {
  write_file(
    "records",
    """
      id,date,amount
      R1,2026-03-16,15000.00
      R2,2026-03-17,64.10
      R3,2026-03-17,500.00
      """,
  )
  write_file("batches", contested_batches)
}
