import ./model { Request, Symbol }
import ./requests { picking_for }

test "a picker's lines match the model, however many come at a time" (
  writes: List<List<Symbol>>,
  request: Request,
) {
  var picker = Picker(picking_for(request)), log = List<u8>(), shown = List<u8>()
  for symbols in writes {
    fresh = model.all_lines(model.bytes_of(symbols + [:newline]))
    log.extend(fresh)
    shown.extend(picker.pick(fresh))
    expect shown == request.shown_of(model.split_lines(log).0, 0, 0)
  }
}
