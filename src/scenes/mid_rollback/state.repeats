mÝ‚·–?±X‰kAÅÝö–,ò¼¤(Ï!gRü`©³+S