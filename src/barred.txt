ABO ABOS ANAL ANUS ARSE ARSED ARSES ASS ASSES BASTARD BEANER BEANERS BINT BINTS BITCH BITCHES BOCHE
BOLLOCK BONER BONERS BOOB BOOBS BOONG BRAPE BUGGER BUGGERS BUGGERY CHINK CHINKS CHINKY CHODE CLIT
CLITS COCK COCKS COOLIE COON COONS CRAP CRAPS CRIP CRIPS CUCK CUCKS CUM CUMS CUNT CUNTS DAGO DAGOS
DARKIE DARKY DICK DICKS DIKE DIKES DILDO DINK DINKS DONG DYKE DYKES DYKEY FAG FAGES FAGGOT FAGGOTS
FAGGY FAGOT FAGS FANAL FANNY FAP FECK FELCH FUC FUCK FUCKED FUCKER FUCKERS FUCKS FUK FUKE FUKS FUX
GASH GIMP GIMPS GIPPO GOOK GOOKE GOOKS GOY GOYS GTARD GYP GYPO GYPPO HEBE HEEB HOMO HOMOS HONKY
HOOKER HORE HORNY INJUN JAP JAPS JEW JISM JIZ JIZZ KAFFIR KAFIR KIKE KIKES KNOB KOON KRAUT KUM KUNT
KYKE KYKES LANUS LESBO LEZ LEZZA MICK MICKS MILF MILFS MINGE MOFO MONG MONGO MONGS MUFF MUNT NARSE
NAZI NAZIS NEGRO NIG NIGER NIGGA NIGGAS NIGGER NIGGERS NIGS NIP NIPS NONCE PAEDO PAKI PAKIS PEDO
PEDOS PENIS PIKEY PISS PISSED POLACK PONCE POOF POOFS POOFTER POON PORN PORNO PRICK PRICKS PUBE
PUBES PUSSY QUEEF QUEER QUEERS QUIM RAPE RAPED RAPER RAPES RAPEY RAPIST RETARD RETARDS SAMBO SEMEN
SHAG SHAGS SHAT SHIT SHITE SHITS SHITTY SKANK SLAG SLAGS SLUT SLUTS SPAZ SPAZZ SPERM SPIC SPICK
SPICS SPIK SPUNK SQUAW TAIG TAIGS TARD TARDS TIT TITS TITTY TOSSER TOSSERS TRANNY TURD TURDS TWAT
TWATS WANG WANK WANKED WANKER WANKERS WANKS WHORE WHORES WOG WOGES WOGS WOP WOPS YID YIDS
