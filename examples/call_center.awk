# Writes a listing of a call center's heap, with a call log and a routing pipeline.
#
#     awk -v calls=100000 -f examples/call_center.awk
BEGIN {
  stages = int(calls / 10)
  first_call = 10; first_caller = first_call + calls
  first_stage = first_caller + calls; first_unit = first_stage + stages

  print "root 1"
  print "1 Dispatcher 2", first_stage
  print "2 CallLog", first_call

  # The log is a linked list, and each call has a caller.
  for (i = 0; i < calls; i++) {
    print first_call + i, "Call", first_caller + i, (i + 1 < calls ? first_call + i + 1 : "")
    print first_caller + i, "Caller"
  }

  # The only way to the tree of response units is through a long pipeline.
  for (i = 0; i < stages; i++) print first_stage + i, (i % 2 ? "Handler" : "Stage"), first_stage + i + 1
  for (i = 0; i < calls; i++) {
    left = 2 * i + 1
    print first_unit + i, "Unit", (left < calls ? first_unit + left : ""), (left + 1 < calls ? first_unit + left + 1 : "")
  }
}
