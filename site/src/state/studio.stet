// The design that's open.
import ../rules/examples { Example }

pub var design = Example.faces_and_houses.design()
