    .-~~~-.
  .'???????'.
 /??.-----.??\
(??:@@@@@@@:??)
 \??'-----'??/
  '.???????.'
    '-~~~-'

      /^\
    //???\\
  //??:::??\\
<<<:@@@@@@@:>>>
  \\??:::??//
    \\???//
      \v/

      .^.
  (\_(???)_/)
 .-)??\|/??(-.
(=?=@@@@@@@=?=)
 '-)??/|\??(-'
  (/~(???)~\)
      'v'

    #=#=#=#
  ##?:?:?:?##
 #?:+-----+:?#
#:?|@@@@@@@|?:#
 #?:+-----+:?#
  ##?:?:?:?##
    #=#=#=#

     \ | /
  *.%%???%%.*
  %%??ooo??%%
=-%?@@@@@@@?%-=
  %%??ooo??%%
  *'%%???%%'*
     / | \
