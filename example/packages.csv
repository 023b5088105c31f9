package,document,start,end
Tax,tax/vat.txt,,
Trade,tax/vat.txt,,
Trade,trade/duty.txt,,
