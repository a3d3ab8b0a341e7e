fn cause_after(status: u16, headers: [(Str, Str)] = []) -> Cause? {
  request = web.Request { method: each("POST", "PUT"), body: :json(`{}`) }
  problem_with(request, web.reply(status, "", headers), may_be_done: false)?.cause
}

test "a refusal is only that student's, unless it's of the token or asks to slow down" {
  expect cause_after(each(400, 403, 404, 409, 422)) == :rejection
}

test "a refused token or a slow-down that doesn't end is an outage" {
  (status, headers): (u16, [(Str, Str)]) = each((401, []), (429, []), (503, [("retry-after", "2")]))
  expect cause_after(status, headers) == :outage
}

test "any other 5xx is a server error" { expect cause_after(u16(each(500..600))) == :server_error }
