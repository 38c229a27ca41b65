// The town that a first visit shows. Its postal lines have a few mistakes to find and some to tidy.

pub const postal = """
  # Postal districts of Ashby Weir

  [Riverside]
  Mill Road, odd 1 to 47A, except 13
  Mill Road, even 2 to 12
  Mill Road, even 14 to 24
  Ferry Lane, odd 1 to 15
  Ferry Lane, even 2 to 16

  [Old Town]
  Mill Road, 13  # faces the square
  Mill Road, even 22 to 40
  Market Street, 1 to 10
  Market Street, 11 to 18

  [Orchard Hill]
  Mill Road, even 46 to 48
  Market Street, 19 to 30
  Pippin Close, odd 1 to 7
  Pippin Close, odd 9 to 13, even

  """

pub const service = """
  # Bin rounds of Ashby Weir

  [Monday round]
  Mill Road, odd
  Ferry Lane, all

  [Thursday round]
  Mill Road, even
  Market Street, 1 to 20

  [Narrow lorry]
  Market Street, 21 to end
  Pippin Close, all

  """

pub const addresses = """
  # The houses that really exist.
  # List each one that has a letter.

  Mill Road, 1 to 48, except 31, 33
  Mill Road, 10A, 47A, 47B
  Market Street, 1 to 30, 10A
  Ferry Lane, 1 to 16, except 13
  Pippin Close, 1 to 13
  2A Pippin Close

  """
