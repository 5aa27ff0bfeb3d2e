#       .-.                            .-.                       .-.           #
#      (___)                          (___)                     (___)          #
#                   o                                                          #
#                  o o                            o o                          #
#                                   ooo         #####                       |> #
#                                               #######                     |  #
#      o o o      ^^^^^       o o               #######         o o o       |  #
################=###########################=###################################
#               .-.                                .-.                         #
#              (___)                              (___)                        #
#                                                                              #
#                                                                              #
#            o                       o o         o        o                 |> #
#                             o   ######                                    |  #
#     o     ^^      o o     ############        ^^       ^       o o o      |  #
################################################################################
#    .-.                       .-.                         .-.                 #
#   (___)                     (___)                       (___)                #
#                          o                                         o         #
#                                                                              #
#         o      o                                         o                |> #
#                                        o o                                |  #
#        ^^     ^^       ^^^^^        #######       ^     ^^       ^^^^     |  #
#######################=#########################################=##############
