// Testing a trace, as the claims about searches do, is the same as testing its value.
part of conditions

pub proof fn is_met_by_its_value(test: Test, trace: Trace) {
  claim if trace.value() returns value { is_met(test, trace) == passes(value, test) }
}
