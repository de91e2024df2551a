// Lemmas about the order of remaking.
part of freshness

proof fn stays_in_order(versions: Versions, files: Files, order: [VersionId], id: VersionId) {
  require is_in_order(versions, files, order),
    not order.has(id),
    is_out_of_date(versions, files, id)
  require every input in versions.inputs_of(id) {
    order.has(todays(files, input, id))
      or not is_out_of_date(versions, files, todays(files, input, id))
  }

  claim is_in_order(versions, files, order + [id])
}
