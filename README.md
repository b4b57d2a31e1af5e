# Only the Pattern Sheets Needed

An HTTP store of sewing patterns, which works out the sheets to print for the pieces that you choose.
