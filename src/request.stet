// A client's request. Its field can only be set here, which stands in for the client's signature: a
// liar can repeat, reorder or hide a request, but can't make one up.

pub type Request { pub readonly number: Size }

pub fn Request.issue(number: Size) -> Request { Request { number } }
