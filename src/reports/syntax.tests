// Whole reports on mistakes in a model's text.
import server/scenarios
import ../main { expect_report }

test "each mistake in the heads of statements is reported, with no table" with scenarios {
  model = """
    timeline 2027
    input sales: weekly flow
    input costs
    year = sales - cost
    late from 2028 = sales[1]

    """

  printed = """
    -:2:14: error[syntax]: expected a frequency or a kind, such as 'monthly flow', but found 'weekly'
    -:3:12: error[syntax]: expected the input's kind, but found the end of the line
      help: write it as 'input costs: monthly flow'
    -:4:1: error[syntax]: 'year' is a keyword, so it can't name a series
    -:5:1: error[bad-periods]: 'late' starts or ends beyond the timeline
      help: for values outside it, write 'opening late from ...' or 'closing late to ...'

    4 errors, 0 warnings

    """

  expect_report(model, printed, exit_code: 1)
}
