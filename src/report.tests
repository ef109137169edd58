import ./samples { drawer_of, drawn, small }
import ./sizes { Sizes }

test "each mix-up has a picture of the fit" {
  tools = [drawn("## ##", 3, 4), drawn("####", 10, 8)]
  expect text(Layout.new(drawer_of(Sizes { ..small, clearance: 0 }, tools))) == """
    0 thin spots, 0 tools without a notch, 2 mix-ups.
    {legend}

    A fits in the pocket for B, as it lies, using the notch.
          # #
          # #
        . . . .

    B fits in the pocket for A, turned right, using the notch.
        # o
        # o
        # .
        # .

    """
}
